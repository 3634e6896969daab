/* It lies over the masthead, since the foot of a phone's screen has the fits and the lesson's arrows. */
.notice {
  position: fixed;
  inset: 0.25rem 0.5rem auto;
  z-index: 1;
  display: flex;
  align-items: center;
  gap: 0.75rem;
  width: fit-content;
  margin-inline: auto;
  padding: 0.2rem 0.3rem 0.2rem 0.8rem;
  border: 1px solid var(--outline);
  border-radius: 12px;
  background: var(--linen);
  box-shadow: 0 6px 18px #0004;
  line-height: 1.25;
}

button { flex: none; }
