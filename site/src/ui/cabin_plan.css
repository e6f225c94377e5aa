text { fill: var(--muted-foreground); dominant-baseline: central }

.caption { font-size: 17px }
.caption .name { fill: var(--foreground); font-weight: 700 }
.row-number { font-size: 12px; text-anchor: middle }

.band line { stroke: var(--tone); stroke-width: 3; stroke-linecap: round }
.band text { fill: var(--foreground); font-size: 14px }

@media screen and (max-width: 44rem) {
  .caption { font-size: 26px }
}
