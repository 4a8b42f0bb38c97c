.trouble { display: flex; flex-wrap: wrap; justify-content: center; gap: .4rem; padding: .6rem .75rem 0 }
button.on { border-color: var(--late); background: #3d3010; color: #ffe29a; opacity: 1 }

@media (max-width: 640px) {
  .trouble { display: grid; grid-template-columns: 1fr 1fr; gap: .3rem }
  button { font-size: .76rem }
}
