.allowance { color: var(--gold); white-space: nowrap; }
