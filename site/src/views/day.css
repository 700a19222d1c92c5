.day { container-type: inline-size; }

h3 { margin: 0; font-size: 1.15rem; }

/* The padding matches plot.left and plot.right, so that each visit stands under its own column. */
.stretches { display: flex; padding: 0 4% 0 9%; }

.objection { margin: 0.4rem 0 0; color: var(--wrong); font-size: 0.8rem; }
