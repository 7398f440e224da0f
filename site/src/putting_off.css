.put-off ul { max-height: 21rem; overflow-y: auto }
.put-off li { flex-wrap: nowrap }
.put-off button { flex: none }

/* The lists scroll, which would cut off a ring around the button. */
:is(.follow-ups, .put-off) button:focus-visible { outline-offset: -2px }
[role=menuitem].reason { opacity: 1; color: var(--muted-foreground) }
