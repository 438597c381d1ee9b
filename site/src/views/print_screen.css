.paper > header {
  display: flex;
  align-items: baseline;
  justify-content: space-between;
  gap: 1rem;
  margin-bottom: 0.75rem;
  padding-bottom: 0.4rem;
  border-bottom: 2px solid;
}
.paper :global(:is(tr, td, th)) { background: none; }
h2 { margin: 0; font-size: 1.6rem; }
.alert { margin-bottom: 0.75rem; }

@media screen {
  .print-screen {
    display: grid;
    grid-template-columns: minmax(0, 1fr);
    gap: 0.75rem;
    max-width: 21cm;
    margin: 0.5rem auto 0;
  }
  .paper {
    padding: min(1.4cm, 4vw);
    background: white;
    color: #1a1a1a;
    box-shadow: 0 2px 14px #0002;
  }
}

@media print {
  .controls { display: none; }
}
