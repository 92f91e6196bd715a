.alert { margin: 0; }

form { display: grid; grid-template-columns: minmax(0, 1fr); gap: 0.5rem; max-width: none; }
form p { margin: 0; font-size: 0.875rem; }
textarea { max-height: 12rem; font-size: 1.2rem; }
button { justify-self: start; }
.refusal { color: var(--misread); font-weight: 600; }

.set-aside { margin: 0.5rem 0 0; padding: 0; list-style: none; overflow-wrap: anywhere; }
bdi { color: var(--ink); font-size: 1.2rem; font-weight: 600; }
