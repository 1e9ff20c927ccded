.cover { position: fixed; z-index: 3 }
