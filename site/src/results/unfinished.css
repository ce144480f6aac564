@media screen {
  .unfinished { display: grid; gap: 0.5rem; margin-bottom: -1rem; scroll-margin-top: 1.5rem; }
}

.alert { display: flex; flex-wrap: wrap; align-items: center; gap: 0.5rem 1rem; margin: 0; }
p { flex: 1 1 14rem; margin: 0; overflow-wrap: anywhere; }
