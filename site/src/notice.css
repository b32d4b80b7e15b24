.notice { display: flex; flex-wrap: wrap; align-items: center; gap: 0.4rem; }
.notice p { flex: 1 1 20rem; margin: 0; }

@media print {
  .notice { display: none; }
}
