.run-steps { --gap: 0.4rem }
.run-steps:empty { display: none }
h2 { overflow-wrap: anywhere }
.choices label { padding-block: 0.35rem; font-size: 0.85rem }
