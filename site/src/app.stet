import ./views/plan { Plan }

view Page() {
  <main><Plan/></main>
}
