import ./tray_view { Tray }

view Page() {
  <main class="dark">
    <div class="stage"><Tray/></div>
    <div class="panel">
      <h1>"Sweeping the Sand Picture"</h1>
    </div>
  </main>
}
