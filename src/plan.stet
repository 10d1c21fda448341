// A building and its units, each as a list of boxes that may overlap.
import json { Json }
import ./space { Box }

pub type Kind = apartment | cellar | common

pub Kind is Json

pub data Unit { name: Text, kind: Kind, boxes: List<Box> }

pub data Plan { building: List<Box>, units: List<Unit> }
