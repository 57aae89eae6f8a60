.machine {
  position: relative;
  display: flex;
  align-items: center;
  gap: 0.5rem;
  padding: 0.65rem 0.75rem 1.35rem;
  border-radius: 10px;
  background: linear-gradient(#3d4240, #2b2f2d);
  box-shadow: 0 2px 5px #0004;
}

/* The slot that the paper comes out of. */
.machine::after {
  content: "";
  position: absolute;
  inset: auto 0.4rem 0.4rem;
  height: 0.4rem;
  border-radius: 0.2rem;
  background: #0c0d0d;
}

button { border-color: #ffffff33; background: #ffffff14; color: #f7f0de; }
button:hover:enabled { background: #ffffff2b; }
span { margin-left: auto; color: #9fe0b8; font: 0.72rem var(--font-typed); text-align: right; }

.paper { position: relative; margin: -0.6rem 0.7rem 0; filter: drop-shadow(0 3px 3px #0003); }
.paper::after { content: ""; position: absolute; inset: 0 0 auto; height: 0.7rem; background: linear-gradient(#0006, #0000); }

@media print {
  .machine, .paper::after { display: none; }
  .paper { margin: 0; filter: none; }
}
