.summary { margin: 0 0 0.75rem; }
.tick-box {
  display: block;
  width: 1.1rem;
  height: 1.1rem;
  border: 1.5px solid #555;
  border-radius: 3px;
}
