import ./views/floor { Floor }

view Page() {
  <main style.height="100vh"><Floor/></main>
}
