from painter import Blend, doc

group1 = doc.add_group("Row 1", blend=Blend.MULTIPLY)
layer1 = doc.import_layer("thumb_01.png")
group1.add(layer1)
layer2 = doc.import_layer("thumb_02.png")
group1.add(layer2)
layer3 = doc.import_layer("thumb_03.png")
group1.add(layer3)
layer4 = doc.import_layer("thumb_04.png")
group1.add(layer4)
group2 = doc.add_group("Row 2", blend=Blend.SCREEN)
layer5 = doc.import_layer("thumb_05.png")
group2.add(layer5)
layer6 = doc.import_layer("thumb_06.png")
group2.add(layer6)
layer7 = doc.import_layer("thumb_07.png")
group2.add(layer7)
layer8 = doc.import_layer("thumb_08.png")
group2.add(layer8)
group3 = doc.add_group("Row 3", blend=Blend.OVERLAY)
layer9 = doc.import_layer("thumb_09.png")
group3.add(layer9)
layer10 = doc.import_layer("thumb_10.png")
group3.add(layer10)
layer11 = doc.import_layer("thumb_11.png")
group3.add(layer11)
layer12 = doc.import_layer("thumb_12.png")
group3.add(layer12)

doc.save("sheet.png")
