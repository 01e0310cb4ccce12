.rounding { padding: 0.4rem 0.6rem; white-space: nowrap }
