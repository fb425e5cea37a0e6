.worked .warning-step { border-style: dashed; }
.worked .warning-step h3 { color: var(--wrong); }
