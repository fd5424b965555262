<!doctype html>
<html lang="en">
  <head>
    <title>Cascade test</title>
    <link rel="stylesheet" href="base.css">
    <style>
      .note { color: olive }
      .warning { color: crimson !important }
    </style>
  </head>
  <body>
    <h1>Which rule wins?</h1>
    <main id="content">
      <p class="note">One id beats any number of classes, <em>and this inherits it.</em></p>
      <p class="note warning" style="color: black">Importance beats even a style attribute.</p>
      <ul class="menu">
        <li><a href="one.html">A weak rule here beats an important one on the body.</a></li>
        <li><a href="two.html" class="plain">This asks to inherit.</a></li>
      </ul>
    </main>
    <footer><p class="note">Of two equal rules, the later wins.</p></footer>
  </body>
</html>
