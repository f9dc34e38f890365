.return-to { flex-shrink: 1; height: auto; white-space: normal; overflow-wrap: anywhere }
