.run-steps { --gap: 0.4rem }
.run-steps:empty { display: none }
