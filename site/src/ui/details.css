.details { display: grid; grid-template-columns: minmax(0, 1fr); gap: 1rem }

@media screen {
  .on-paper { display: none }
}

@media print {
  .details:has(.on-paper) > :global([role="tabpanel"]) { display: none }
}

@media screen and (max-width: 44rem) {
  .details > :global([role="tablist"]) { gap: 0; justify-content: space-between }
  .details :global([role="tab"]) { padding-inline: 0.2rem; font-size: 0.9rem }
}
