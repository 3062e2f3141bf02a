.invitation { grid-column: 1 / -1; margin: 0 0 8px; color: #cdbfb2 }
.flame-word { color: var(--ember) }
.cloud-word { color: var(--gas) }

.legend, .hint { margin: 12px 0 0; padding: 0 10px; font-size: 12.5px; color: var(--muted-foreground) }
.legend li { display: grid; grid-template-columns: 22px 1fr; align-items: center; gap: 8px; margin: 1px 0 }
.hint button { font-size: inherit }

.key-dot { width: 5px; height: 5px; margin: auto; border-radius: 50%; background: #ffcf56 }
.key-hill { height: 11px; border-radius: 11px 11px 0 0; background: #fff3d633 }
.key-heat { border-top: 2px solid var(--cream) }
.key-band { height: 8px; background: #ffcf5640 }
.key-entry { height: 12px; margin: auto; border-left: 1px dashed #ff7d8a }
.key-sketch { border-top: 2px dashed var(--gas) }
.key-slow { height: 12px; background: #ff4d4d44; border: 1px solid var(--late) }
.key-spent { height: 12px; background: #aab4c444 }
