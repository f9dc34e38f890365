/* A long name is cut short, so that it can't make the page wider than the window. */
.account { flex: 1 1 0; justify-content: end; min-width: 3.5rem }
.account > :global(button) { max-width: 100% }
.own-name { overflow: hidden; text-overflow: ellipsis }
