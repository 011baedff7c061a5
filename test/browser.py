#!/usr/bin/env python3
# Clicks through a lesson in Chromium, which alone can run the script for the keyboard.
import json, os, shutil, signal, subprocess, sys, time
from pathlib import Path

chromium = shutil.which("chromium")
if not chromium:
    Path(os.environ["SKIP_FILE"]).write_text("Chromium isn't installed")
    sys.exit()

signal.alarm(300)


def rebalance(lesson, *options):
    command = [os.environ["PROGRAM"], "-c", "2", *options]
    subprocess.run(command, input=lesson, text=True, stdout=subprocess.DEVNULL, check=True)


rebalance("start 1 2 3 4 5 6 insert 7 delete 1", "--steps", "made")  # This has 23 steps.
rebalance("search " + "1 " * 60, "--steps", "long")
os.rename("made", "moved #1")

# Chromium reads commands from file 3, answers on file 4, and exits when they close.
browser = subprocess.Popen(
    ["sh", "-c", 'exec "$0" "$@" 3<&0 4>&1 <&- >/dev/null 2>&1', chromium, "--headless",
     "--no-sandbox", "--remote-debugging-pipe", "--disable-background-networking",
     "--user-data-dir=profile"],
    stdin=subprocess.PIPE, stdout=subprocess.PIPE)
session, last_id = {}, 0


def send(method, **params):
    global last_id
    last_id += 1
    message = {"id": last_id, "method": method, "params": params, **session}
    browser.stdin.write(json.dumps(message).encode() + b"\0")
    browser.stdin.flush()
    while True:
        text = b""
        while (byte := browser.stdout.read(1)) != b"\0":
            assert byte, "Chromium has exited"
            text += byte
        reply = json.loads(text)
        if reply.get("id") == last_id:
            return reply.get("result", {})


# This is None while one page is giving way to another.
def evaluate(code):
    return send("Runtime.evaluate", expression=code, returnByValue=True).get("result", {}).get("value")


def expect_to_open(name, action):
    evaluate("window.isOld = true")
    action()
    now = "!window.isOld && document.readyState == 'complete' && location.href.split('/').pop()"
    while not (opened := evaluate(now)):
        time.sleep(0.02)
    assert opened == name, f"expected {name}, but it opened {opened}"


def expect_to_stay(action):
    evaluate("window.isOld = true")
    action()
    time.sleep(0.3)
    assert evaluate("window.isOld")


def visit(path):
    url = Path(path).absolute().as_uri()
    expect_to_open(Path(path).name, lambda: send("Page.navigate", url=url))


def press(key, modifiers=0):
    send("Input.dispatchKeyEvent", type="keyDown", key=key, modifiers=modifiers)


def click(x, y):
    for kind in ["mousePressed", "mouseReleased"]:
        send("Input.dispatchMouseEvent", type=kind, x=x, y=y, button="left", clickCount=1)


def box_of(words):
    return evaluate(f"""[...document.querySelectorAll('text')]
        .find(text => text.textContent.startsWith('{words}')).getBoundingClientRect().toJSON()""")


def click_on(words):
    box = box_of(words)
    click(box["x"] + box["width"] / 2, box["y"] + box["height"] / 2)


# Where each visible part of the tree is at a time, or with no animation if that's None.
def picture(seconds):
    evaluate("document.documentElement.pauseAnimations()")
    if seconds is None:
        evaluate("document.querySelectorAll('set, animate, animateTransform').forEach(e => e.remove())")
    else:
        evaluate(f"document.documentElement.setCurrentTime({seconds})")
    return evaluate("""[...document.querySelectorAll('g[opacity]')]
        .filter(part => getComputedStyle(part).opacity != 0).map(part => {
          const box = part.firstElementChild.getBoundingClientRect()
          return [part.textContent.trim(), getComputedStyle(part).opacity,
                  ...[box.x, box.y, box.width].map(n => n.toFixed(1))]
        })""")


def step(number):
    return f"step-{number:03}.svg"


try:
    target = send("Target.createTarget", url="about:blank")["targetId"]
    session = send("Target.attachToTarget", targetId=target, flatten=True)
    send("Emulation.setDeviceMetricsOverride", width=1024, height=768, deviceScaleFactor=1, mobile=False)

    visit("moved #1/" + step(1))
    expect_to_stay(lambda: press("ArrowLeft"))
    expect_to_stay(lambda: press("ArrowRight", modifiers=2))  # Ctrl
    for key, number in [("ArrowRight", 2), (" ", 3), ("PageDown", 4), ("ArrowLeft", 3), ("PageUp", 2)]:
        expect_to_open(step(number), lambda: press(key))

    visit("moved #1/" + step(1))
    rested = picture(None)
    for number in range(2, 24):
        expect_to_open(step(number), lambda: press("PageDown"))
        assert rested and picture(0) == rested, f"step {number} starts somewhere else"
        rested = picture(3600)
        assert picture(None) == rested, f"step {number} doesn't rest as its still does"
    expect_to_stay(lambda: press("PageDown"))
    expect_to_stay(lambda: click(512, 384))

    # The links need no script. The window is 4:3, so its top is outside the slide.
    send("Emulation.setScriptExecutionDisabled", value=True)
    expect_to_open(step(22), lambda: click_on("Back"))
    expect_to_open(step(22), lambda: click_on("Replay"))
    expect_to_open("contents.svg", lambda: click_on("Contents"))
    expect_to_open(step(11), lambda: click_on("Delete 1"))
    expect_to_open(step(12), lambda: click_on("Next"))
    expect_to_open(step(13), lambda: click_on("4"))
    expect_to_open(step(14), lambda: click(5, 5))

    # A long contents scrolls, and doesn't shrink to fit.
    visit("long/contents.svg")
    assert box_of("Step 61")["height"] >= 16 and box_of("Step 61")["y"] > 768
    evaluate("scrollTo(0, 1000000)")
    expect_to_open(step(61), lambda: click_on("Step 61"))
finally:
    browser.stdin.close()
    browser.wait()
