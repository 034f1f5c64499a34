from painter import brush, canvas

# Fence
brush.set_color("#6b4f2a")
canvas.stroke(40, 100, length=45, pressure=0.3)
canvas.stroke(65, 100, length=45, pressure=0.4)
canvas.stroke(90, 100, length=45, pressure=0.5)
canvas.stroke(115, 100, length=45, pressure=0.6)
canvas.stroke(140, 100, length=45, pressure=0.7)
canvas.stroke(165, 100, length=45, pressure=0.8)
brush.set_color("#8a6a3b")
canvas.stroke(40, 160, length=45, pressure=0.3)
canvas.stroke(65, 160, length=45, pressure=0.4)
canvas.stroke(90, 160, length=45, pressure=0.5)
canvas.stroke(115, 160, length=45, pressure=0.6)
canvas.stroke(140, 160, length=45, pressure=0.7)
canvas.stroke(165, 160, length=45, pressure=0.8)
brush.set_color("#5c4020")
canvas.stroke(40, 220, length=45, pressure=0.3)
canvas.stroke(65, 220, length=45, pressure=0.4)
canvas.stroke(90, 220, length=45, pressure=0.5)
canvas.stroke(115, 220, length=45, pressure=0.6)
canvas.stroke(140, 220, length=45, pressure=0.7)
canvas.stroke(165, 220, length=45, pressure=0.8)
brush.set_color("#7d5a30")
canvas.stroke(40, 280, length=45, pressure=0.3)
canvas.stroke(65, 280, length=45, pressure=0.4)
canvas.stroke(90, 280, length=45, pressure=0.5)
canvas.stroke(115, 280, length=45, pressure=0.6)
canvas.stroke(140, 280, length=45, pressure=0.7)
canvas.stroke(165, 280, length=45, pressure=0.8)

# Stars
canvas.stamp("star", x=312, y=40, size=3)
canvas.stamp("star", x=97, y=18, size=5)
canvas.stamp("star", x=455, y=71, size=2)
canvas.stamp("star", x=208, y=55, size=4)

canvas.save("fence.png")
