// Asks the browser to print. It's a port of the page's own, since a test can't see calls of Window.

pub port Printer {
  print()
}

pub data BrowserPrinter {}

pub BrowserPrinter is Printer {
  fn print(self) {
    claim Window.print.calls.size == 1

    Window.print()
  }
}
