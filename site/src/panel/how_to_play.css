h3 { margin: 0 0 0.3rem; font-size: 1.05rem; }
ul { margin: 0; padding-left: 1.1rem; font-size: 0.875rem; line-height: 1.4; }
li { margin: 0.2rem 0 0; }
li::marker { color: var(--yarn); }
