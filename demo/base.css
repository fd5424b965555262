body { color: dimgray !important; font: 16px/1.5 Georgia, serif }
h1 { font-weight: bold; font: 2em Helvetica, sans-serif }

#content p { color: royalblue }
.note.note.note { font-style: italic }
main > .note.note.note { color: orange }
.note { color: teal }

a, a:hover { color: seagreen }
a.plain { color: inherit }
li + li { margin-top: 4px }

@media print { body { color: black } }
