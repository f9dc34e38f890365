/* Its button has the driver's name, which may be long. */
.return-form :global(.primary) { flex-shrink: 1; height: auto; white-space: normal; overflow-wrap: anywhere }
