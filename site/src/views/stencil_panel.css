.stack { --gap: 1.25rem }
.purpose { margin: 0.4rem 0 0; font-size: 0.85rem }

.sheet {
  width: 100%;
  height: 100%;
  padding: 4%;
  border-radius: 4px;
  background: white;
  box-shadow: 0 6px 18px #2a170533;
  overflow: visible;
}

@media print {
  .sheet { padding: 0; box-shadow: none }
}
