:root {
  color-scheme: light dark;
  font: 1.0625rem/1.5 system-ui, sans-serif;
  --paper: #faf7f2;
  --ink: #26221f;
  --muted: #625b54;
  --accent: #2f5d50;
  color: var(--ink);
  background: var(--paper);
}

@media (prefers-color-scheme: dark) {
  :root {
    --paper: #1c1a18;
    --ink: #f1ece5;
    --muted: #b5aca2;
    --accent: #9fd3c1;
  }
}

* { box-sizing: border-box; }
body { margin: 0; }

/* A host or an address wraps, and is never cut off, since its end may be what gives it away. */
main, noscript {
  display: block;
  max-width: 32rem;
  margin: 0 auto;
  padding: 2.5rem 1.25rem;
  overflow-wrap: anywhere;
}

h1 { margin: 0 0 1rem; font-size: 1.6rem; line-height: 1.25; }
p { margin: 0 0 1rem; }
.caption { margin-bottom: 0.25rem; color: var(--muted); }
.address { font: 0.9rem/1.6 ui-monospace, monospace; word-break: break-all; }

.open {
  display: block;
  margin: 1.5rem 0 2rem;
  padding: 0.85rem;
  font-weight: 600;
  text-align: center;
  text-decoration: none;
  color: var(--paper);
  background: var(--accent);
  border-radius: 0.6rem;
}

:focus-visible { outline: 3px solid var(--accent); outline-offset: 2px; }
