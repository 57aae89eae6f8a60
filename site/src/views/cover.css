.cover {
  --gilt: #f0d48d;
  display: grid;
  flex: none;
  place-items: center;
  width: 2.6em;
  height: 3.8em;
  padding-left: 0.2em;
  border-radius: 0.1em 0.25em 0.25em 0.1em;
  background:
    linear-gradient(90deg, #0004 0.15em, #fff3 0.22em, #0000 0.4em),
    var(--motif),
    var(--cloth);
  box-shadow: 0 1px 3px #0005;
}

.motif-0 { --motif: repeating-linear-gradient(45deg, #fff2 0 1px, #0000 0 0.4em); }
.motif-1 { --motif: radial-gradient(#fff3 18%, #0000 24%) 0 0 / 0.45em 0.45em; }
.motif-2 { --motif: repeating-radial-gradient(circle at 54% 50%, #fff2 0 1px, #0000 0 0.35em); }
.motif-3 { --motif: repeating-linear-gradient(#0000 0 0.3em, #fff2 0 0.38em); }

.initial {
  display: grid;
  place-items: center;
  width: 1.45em;
  height: 1.45em;
  border: 1px solid var(--gilt);
  border-radius: 50%;
  background: var(--cloth);
  color: var(--gilt);
  font: 700 1.05em/1 var(--font-heading);
}
