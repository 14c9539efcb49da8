.uncopied { width: min(32rem, 100vw - 1rem); max-width: none }
textarea { word-break: break-all }
