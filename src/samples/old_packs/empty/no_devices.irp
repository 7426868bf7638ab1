IRP0¤ñ