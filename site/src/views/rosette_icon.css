.rosette { flex: none; width: 2.6em; fill: var(--silk); stroke: var(--shade); stroke-width: 0.8; stroke-linejoin: round; }
.rosette circle { fill: var(--sheen); }
.rosette .tails { fill: var(--ribbon); stroke: var(--ribbon); }
.rosette .thread { stroke-width: 1.4; stroke-linecap: round; }

.rosette-bronze { --silk: #c9834a; --sheen: #f0c39a; --shade: #7f4a20; --ribbon: #14a39f; }
.rosette-silver { --silk: #b9c1cc; --sheen: #f1f4f8; --shade: #66717f; --ribbon: #2f72e8; }
.rosette-gold { --silk: #f5bd1f; --sheen: #ffec9e; --shade: #9a6c00; --ribbon: #e5323b; }
.rosette-none { --silk: var(--paper); --sheen: var(--paper); --shade: #22304a55; --ribbon: #22304a14; }
