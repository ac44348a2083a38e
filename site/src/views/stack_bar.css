.stack-bar { display: flex; height: 12px; }
.stack-bar span { transition: width 0.25s; }
.stack-bar span:last-child { border-radius: 0 3px 3px 0; }
