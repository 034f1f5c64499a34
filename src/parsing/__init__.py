"""The jobs of recording.py. The final check in unroller.py must import none of them."""
