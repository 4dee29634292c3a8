import ./screens/guide { Guide }

view Page() {
  <div class="page dark">
    <main><Guide/></main>
  </div>
}
