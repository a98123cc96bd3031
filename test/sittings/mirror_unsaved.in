mirror Lost
yards
