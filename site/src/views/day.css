h3 { margin: 0; font-size: 1.15rem; }

/* The padding matches plot.left and plot.right, so that each visit stands under its own column. */
.stretches { display: flex; padding: 0 4% 0 9%; }
