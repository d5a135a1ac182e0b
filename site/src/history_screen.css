.history p { margin: 0 }
