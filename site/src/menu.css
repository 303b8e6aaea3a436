.menu {
  display: flex;
  flex-wrap: wrap;
  align-items: start;
  justify-content: center;
  gap: 1rem 2.5rem;
  max-height: 64dvh;
  padding: 1.2rem 1.6rem 1.4rem;
  overflow-y: auto;
}

.rules {
  display: grid;
  flex: 1 1 34rem;
  grid-template-columns: repeat(auto-fit, minmax(11rem, 1fr));
  gap: 0.6rem 1.6rem;
  min-width: 0;
  max-width: 58rem;
  margin: 0;
}

dt, h2 {
  margin: 0 0 0.2rem;
  color: var(--gold);
  font: italic 1.25rem/1.3 var(--font-heading);
}

dd { margin: 0; line-height: 1.4 }

.rivals {
  display: grid;
  flex: 0 1 22rem;
  grid-template-columns: 1fr 1fr;
  gap: 0.5rem;
}

h2 { grid-column: 1 / -1; margin: 0 }

/* On a small screen the tray may scroll, so the buttons come first. */
@media (max-width: 62rem) {
  .menu { padding: 0.8rem 1rem; font-size: 0.9rem }
  .rivals { flex-grow: 1; grid-template-columns: repeat(auto-fit, minmax(8.5rem, 1fr)); order: -1 }
  .rules { max-width: 100% }
  dt, h2 { font-size: 1.05rem }
}
