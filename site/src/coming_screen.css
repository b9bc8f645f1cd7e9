.badge { margin-inline-start: 0.5rem }
.opener { gap: 0.25rem; white-space: nowrap }
.half-days > td { display: revert; width: 100%; white-space: normal }
