.toolbar { display: flex; flex: none; }
button { padding-inline: 0.6rem; }
