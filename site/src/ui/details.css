.details { display: grid; grid-template-columns: minmax(0, 1fr); gap: 1rem }

@media screen {
  .on-paper { display: none }
}

@media print {
  .details:has(.on-paper) > :global([role="tabpanel"]) { display: none }
}
