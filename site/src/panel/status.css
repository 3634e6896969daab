h2 { margin: 0 0 0.2rem; font-size: 1.5rem; }

/* There's room for two lines, so that nothing below jumps as the words change. */
p { margin: 0; min-height: 2lh; }

.lost { padding: 0.45rem 0.7rem; border-radius: 8px; background: #fbd9d0; }
.verdict { margin-top: 0.3rem; padding: 0.45rem 0.7rem; border-radius: 8px; background: #dfe8fb; }
