.prompt-button { margin: 0.25rem 0 0.4rem 3.2rem }
