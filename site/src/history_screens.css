.names { min-width: 4rem; white-space: normal }
