import ./easel { Easel }

view Page() {
  <main>
    <Easel/>
  </main>
}
