.my-terms { display: grid; grid-template-columns: 100%; gap: 0.625rem; padding-top: 1rem; border-top: 1px solid var(--border); outline: none }
.my-terms > *, li { margin: 0 }
h3 { font-size: 1.25rem }
[role=alert] { scroll-margin: 3rem }

ul { display: grid; grid-template-columns: repeat(auto-fill, minmax(min(13rem, 100%), 1fr)); gap: 0.75rem; padding: 0; list-style: none }
textarea { max-height: 6rem; word-break: break-all }
li { display: grid; grid-template-columns: 100%; align-content: start; gap: 0.375rem; --gap: 0.375rem }
