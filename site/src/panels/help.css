.help { width: min(50rem, 94vw); max-width: none; }
.help .columns { --column-width: 18rem; --gap: 2rem; }
.help h2 { font: 600 1.5rem/1.2 var(--font-heading); }
.help ol { margin: 0.9rem 0; }
.help li { margin-bottom: 0.5rem; }
