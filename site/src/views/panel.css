.panel { display: flex; flex-direction: column; gap: 0.7rem; min-height: 16.5rem; outline: none; }
.panel :global(h2) { font: 700 1.6rem/1.2 var(--font-heading); }
.panel :global(h2), .panel :global(p) { margin: 0; }

.panel > button, form, .panel :global(footer) { margin-top: auto; }
form, .panel :global(footer) { display: flex; flex-direction: row; align-items: end; gap: 0.75rem; }
.panel :global(footer) { align-items: center; justify-content: space-between; }
footer .primary { margin-inline-start: auto; }
label { flex: 1; min-width: 0; }
input { height: 3.5rem; padding-inline: 0.75rem; font: 700 2rem var(--font-heading); }
form button { height: 3.5rem; align-self: end; }
.panel :global(button) { min-height: 2.75rem; padding-inline: 1.25rem; font-size: 1rem; }

.result strong { font-size: 1.1rem; }
.guess { padding-left: 1rem; border-left: 1px solid var(--border); }
