import ./preview { Preview }

view Page() {
  <main class="app"><Preview/></main>
}
