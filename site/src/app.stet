import ./editor/preview { Preview }

view Page() {
  <main><Preview/></main>
}
