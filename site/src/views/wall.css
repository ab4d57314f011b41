.wall { position: relative; display: grid; place-items: center; flex: 1; min-height: 0 }
.hung { position: absolute; inset: 0; transition: opacity 0.2s }
.growing .hung { opacity: 0.6 }

@media (max-width: 900px) {
  .wall { flex: none; aspect-ratio: 1; width: 100%; max-height: 70dvh }
}

@media print {
  .wall { flex: none; aspect-ratio: auto; height: 95vh; max-height: none }
}
