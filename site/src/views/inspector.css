.pair, .fields { display: grid; align-items: end; gap: 0.5rem }
.pair { grid-template-columns: minmax(0, 1fr) 7.5rem }
.fields { grid-template-columns: repeat(3, minmax(0, 1fr)) }
.fields.by-twos { grid-template-columns: repeat(2, minmax(0, 1fr)) }
.fields button { padding-inline: 0.25rem }
input, select { width: 100%; min-width: 0 }

/* This keeps its line when it's empty, or a click that ends an entry would miss what had moved. */
.flag { display: block; min-height: 1lh }
