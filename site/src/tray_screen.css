.doorway { justify-items: center; align-items: center; text-align: center }
