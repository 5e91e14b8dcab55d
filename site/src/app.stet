import ./canvas/canvas { Canvas }

view Page() {
  <main><Canvas/></main>
}
