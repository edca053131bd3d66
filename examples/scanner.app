// A receipt scanner. It says that it needs the camera and the contacts.
declare camera, contacts;

interface ClickListener { fn on_click(); }
interface Task { fn run(); }

class Button implements ClickListener {
  field task;

  fn init(task) { this.task = task; }
  fn on_click() { this.task.run(); }
}

class Scan implements Task {
  fn run() { use camera; }
}

class Analytics implements Task {
  fn run() { use location; }
}

class Share implements Task {
  fn run() { use contacts; }
}

fn show_button(task) {
  register new Button(task) as ClickListener;
}

entry fn main() {
  var share = new Share();  // This one never gets a button.
  show_button(new Scan());
  show_button(new Analytics());
}
