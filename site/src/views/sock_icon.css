.sock {
  --cream: #fff6e3;
  --dark: #0008;
  display: inline-block;
  flex: none;
  width: 26px;
  height: 34px;
  clip-path: path("M2 0H15V18L23 22C29 26 25 36 17 33L6 28C3 27 2 24 2 21Z");
}

.size-small { scale: 0.7; }
.size-medium { scale: 0.88; }
.size-large { scale: 1.08; }

.stripe-banded { background-image: repeating-linear-gradient(transparent 0 5px, var(--cream) 0 8px); }
.stripe-pinstriped { background-image: repeating-linear-gradient(90deg, transparent 0 2.5px, var(--dark) 0 4px); }
.stripe-candy { background-image: repeating-linear-gradient(135deg, transparent 0 4.5px, var(--cream) 0 6.5px); }
.stripe-dotted { background-image: radial-gradient(var(--cream) 1.8px, transparent 2.2px); background-size: 6px 6px; }
.stripe-checked { background-image: repeating-conic-gradient(var(--dark) 0 25%, transparent 0 50%); background-size: 8px 8px; }
.stripe-argyle { background-image: repeating-conic-gradient(from 45deg, var(--dark) 0 25%, transparent 0 50%); background-size: 12px 12px; background-position: 2px 0; }
.stripe-zigzag {
  background-image:
    linear-gradient(135deg, var(--cream) 25%, transparent 0), linear-gradient(225deg, var(--cream) 25%, transparent 0),
    linear-gradient(315deg, var(--cream) 25%, transparent 0), linear-gradient(45deg, var(--cream) 25%, transparent 0);
  background-position: -4px 0, -4px 0, 0 0, 0 0;
  background-size: 8px 8px;
}
