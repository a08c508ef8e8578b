import file_details
import system { FakeDisk }

with Fs, Disk, FileInfo, FileControl = FakeDisk.new()

// A network disk can't swap two folders, and can't refuse to rename onto a name that's taken.
type DiskKind = ordinary | no_swaps | network

// Each build has a page that the other lacks.
fn pages_of(build: Str) -> List<Text> { ["de/both.html", "rm/{build}.html"] }

fn publish(build: Str) {
  replace("site", "2027", [], add => for page in pages_of(build) { add(page, build) })
}

fn did_publish(build: Str) -> Bool {
  publish(build) catch _ { return false }
  true
}

type BadPhrase {}

fn publish_with_a_mistake() {
  replace("site", "2027", [], add => {
    add("de/both.html", "wrong")
    fail BadPhrase {}
  })
}

fn start_with_old_pages(kind: DiskKind) {
  Fs.supports_swaps = kind is :ordinary
  Fs.supports_new_renames = kind is not :network
  publish("old")
}

type Seen = old_pages | new_pages | no_pages | a_mix

fn is_whole(build: Str) -> Bool {
  Fs.files.count((path, _) => path.starts_with("site/2027/")) == pages_of(build).size + 1
    and Fs.files.has("site/2027/{marker}")
    and pages_of(build).all(page => Fs.files.get("site/2027/{page}") == build.bytes)
}

// What a reader of the site finds.
fn seen() -> Seen {
  if is_whole("old") { return :old_pages }
  if is_whole("new") { return :new_pages }
  if Fs.files.any((path, _) => path.starts_with("site/2027/")) { :a_mix } else { :no_pages }
}

fn expect_a_new_build_to_finish() {
  publish("new")
  expect seen() == :new_pages
  expect io.list_names("site") == ["2027"]
}

test "a build replaces the last one on any disk, and lasts through a power cut" {
  start_with_old_pages(each(DiskKind.all))
  expect_a_new_build_to_finish()
  Disk.restart(0)
  expect seen() == :new_pages
}

// A build makes fewer calls and changes than these. The tests check that.
const most_calls = 200
const most_changes = 60

test "a build that meets one failure leaves all the old pages or all the new ones" {
  start_with_old_pages(each(DiskKind.all))
  step = each(0..=most_calls)
  Fs.failing_calls = [step]
  is_done = did_publish("new")
  expect step < most_calls or not Fs.failing_calls.is_empty()
  Fs.failing_calls = []

  expect seen() == :new_pages or (seen() == :old_pages and not is_done)
  expect_a_new_build_to_finish()
}

type Cut = killed | power_cut(seed: Int)

// Returns whether the build ended well all the same.
fn publish_until(step: Int, cut: Cut) -> Bool {
  before = Fs.changes_tried
  match cut {
    :killed => Fs.failing_changes = [step] + List.filled(most_calls, 0)  // Nothing more happens.
    :power_cut(_) => Disk.power_loss_after = step
  }

  is_done = did_publish("new")
  expect step < most_changes or (is_done and Fs.changes_tried - before < most_changes)
  Fs.failing_changes = []
  if cut is :power_cut(seed) { Disk.restart(seed) }
  is_done
}

test "a build that's cut short never leaves a mix, and the next one puts back what it moved" {
  kind = each(DiskKind.all)
  start_with_old_pages(kind)
  is_done = publish_until(
    each(0..=most_changes),
    each(Cut.killed, :power_cut(0), :power_cut(1), :power_cut(2), :power_cut(3)),
  )

  left = seen()
  match left {
    :new_pages => {}
    :old_pages => expect not is_done
    :no_pages => expect not is_done and kind is not :ordinary
    :a_mix => expect false
  }

  expect publish_with_a_mistake() fails BadPhrase {}
  expect seen() == if left is :no_pages { :old_pages } else { left }
  expect_a_new_build_to_finish()
}

test "half-removed old pages never come back, even if the editor has deleted the new ones" {
  start_with_old_pages(each(DiskKind.no_swaps, :network))
  _ = publish_until(each(0..=most_changes), :killed)
  io.remove_tree("site/2027")

  expect publish_with_a_mistake() fails BadPhrase {}
  expect seen() is :old_pages | :no_pages
}

// Found by watching builds, so that a new working folder is tried too.
fn names_that_a_build_uses() -> List<Text> {
  var names = Set<Text>()
  for step in 0..=most_changes {
    start_with_old_pages(:no_swaps)
    _ = publish_until(step, :killed)
    names.extend(io.list_names("site"))
    io.remove_tree("site")
  }

  names.keys()
}

test "a file that no build made is never removed or moved, whatever its folder is called" {
  name = each(names_that_a_build_uses())
  start_with_old_pages(each(DiskKind.all))
  if each(false, true) { io.remove_tree("site/2027") }
  io.remove_tree("site/{name}")
  io.make_folders("site/{name}/de")
  io.save("site/{name}/de/both.html", "mine")

  before = copy Fs.files
  expect publish("new") fails NotOurs { folder: "site/{name}" }
  expect Fs.files == before
}

test "a source that's moved among the old pages while the new ones are written is kept" {
  start_with_old_pages(each(DiskKind.all))
  io.save("duty.csv", "mine")
  expect replace("site", "2027", ["duty.csv"], add => {
    add("de/both.html", "new")
    io.rename("duty.csv", "site/2027/duty.csv")
    file_details.make_symlink("site/2027/duty.csv", "duty.csv")
  }) fails HoldsSource { folder: "site/2027", file: "duty.csv" }

  expect io.read_text("duty.csv") == "mine"
  expect io.read_text("site/2027/de/both.html") == "old"
  expect io.list_names("site") == ["2027"]
}

test "a source is found on a disk that ignores case, however its link is spelled" {
  Fs.ignores_case = true
  start_with_old_pages(:ordinary)
  io.save("site/2027/duty.csv", "mine")
  file_details.make_symlink("Site/2027/duty.csv", "duty.csv")
  expect replace("site", "2027", ["duty.csv"], _ => {}) fails HoldsSource { .. }
}
