p { margin: 0 0 0.75rem }
label { min-width: 6.5rem; font-weight: inherit }
