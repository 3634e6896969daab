h2 { margin: 0 0 0.2rem; font-size: 1.5rem; }

/* There's room for two lines, so that nothing below jumps as the words change. */
p { margin: 0; min-height: 2lh; }
