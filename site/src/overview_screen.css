/* Five figures in two or four columns would leave one alone on its row. */
.stats { grid-template-columns: repeat(3, minmax(0, 1fr)); column-gap: 1rem }
@media (min-width: 64rem) { .stats { grid-template-columns: repeat(5, minmax(0, 1fr)) } }
