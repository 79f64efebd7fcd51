import ./screens/setup_screen { SetupScreen }

view Page() {
  <div class="app dark">
    <SetupScreen on.start={}/>
  </div>
}
